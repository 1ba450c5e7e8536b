Dear Search Committee,

I write to recommend Dr. Margaret Novak for your post in geology.
I have known her since 2018, when she joined my group.

Best regards,
Ingrid Berg
