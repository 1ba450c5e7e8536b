Research Statement - Margaret Novak

Current Work
My research measures how quickly lakes fill with silt.

Future Directions
I plan to core ten alpine lakes.
