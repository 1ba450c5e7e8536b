Teaching Philosophy

My students map a quarry in their first week, and then defend what they found to the class.
