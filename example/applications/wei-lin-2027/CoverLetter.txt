Dear Search Committee,

I am writing to apply for the post of assistant professor of geology.

Sincerely,
Wei Lin
