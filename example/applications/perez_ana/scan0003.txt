Dear Search Committee,

I write to recommend Ben Okafor for your post in geology.
Dr. Okafor spent two years in my laboratory.

Best regards,
Tomas Lee
