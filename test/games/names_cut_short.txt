# If the input ends before both names are given, the program just ends.
$ rhyme --seed 3
THE RHYME BUILDS UP

Who is wearing the socks? (Just a name, or as in "Ada, she".)
> Ada
And which unsuspecting relative is at the far end of the room?
