Dear Search Committee,

I write to recommend Meg Novak for your post in geology.
We have run a field school together for three summers.

Best regards,
Samuel Adeyemi
