expect plan(:badger, :red) == "lock the red cupboard"
expect plan(:raccoon, :blue) == "raid the blue cupboard"
expect plan(:fox, :blue) == "swap the blue and green cupboards’ snacks"
expect plan(:hound, :pink) == "peek in the pink cupboard"
expect plan(:owl, :red) == "peek along the top shelf from the red cupboard"
