Tom had a dog. Tom and the dog ran to the farm.
