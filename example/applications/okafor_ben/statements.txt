Ben Okafor

Current Work
My research tracks faults that slip without shaking.

Teaching Philosophy
Every course that I teach begins outdoors.
