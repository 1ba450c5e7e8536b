Research Statement - Ana Pérez

Current Work
My research measures how far volcanic ash travels.

Future Directions
I plan to trace it in ice cores.
