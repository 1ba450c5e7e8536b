Teaching Statement

To follow.
