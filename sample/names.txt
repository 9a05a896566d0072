# First names
Anna
Thomas: Tom

# Places
Lima
