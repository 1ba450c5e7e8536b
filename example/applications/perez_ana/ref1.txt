Dear Search Committee,

I write to recommend Dr. Ana Pérez for your post in geology.
She is the finest student that I have taught.

Best regards,
Prof. Jane Smith
jsmith@south.example
