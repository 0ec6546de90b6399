# Words that this story is meant to repeat
ferry, water
