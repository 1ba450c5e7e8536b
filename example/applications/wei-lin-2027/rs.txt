Research Statement - Wei Lin

Current Work
My research measures past rainfall from cave deposits.

Future Directions
I plan to compare caves on three continents.
