title: Aboard the NAME
names: Marigold | Patience | Dabchick | Second Wind | Halcyon
opening: Bought the NAME, against advice | Learned which rope is which | Hit the first bridge | Rocked to sleep
ending: A young couple came to look | Polished the brass once more | One slow trip to the winding hole | Showed them the trick with the stove | Watched her go round the bend
week 1: Frozen in at Braunston | The hull ticks all night | Fetched coal on a sledge | Stew with the neighbours | The thaw came with a noise like bells!
week 3: Into the dry dock | More rust than we had hoped | Scraped until our arms gave out | Tar in my eyebrows | She still floats!
week 6: Set off for Llangollen | Twenty-one locks before tea | Sang all through the tunnel | Crossed the aqueduct, not looking down | Moored among buttercups | Strawberries on the roof
week 11: Rain, and the river rising | The towpath has gone | Up all night with the ropes | A whole shed floated past | Mud on everything, but safe
A swan knocked for breakfast
Dropped the keys overboard
Saw an otter!
A shopping trolley round the propeller
Mist on the water, and the kettle on, and nowhere that we had to be
Fell in, with an audience
The engine started first time!
Painted roses on the bucket
Ran aground outside a pub
Traded a fender for six eggs
Old Wilf showed us how to splice
Lost the chimney to a willow
A moorhen has moved into the tyre
Ripples on the ceiling all afternoon
Towed a stranger to the boatyard
Ran out of gas halfway through the pie
Fiddles on the next boat, and we were asked over
Said what needed saying, somewhere past the gasworks
A perfect mooring, and no witnesses!
Bailed the bilge
The cat missed the jump
Overtaken by a jogger
Hail on the roof like applause
Mum visited, and kept her lifejacket on throughout
The hat blew off
Grew one tomato
Took a wrong turn, and kept it
Bats under the viaduct
A letter found us at last
Nothing happened, at three miles an hour
Fished up a bicycle
A cow licked the porthole
Mended the lantern
Cake from the lock keeper
Won the rope throwing!
Wasps in the tiller
New cushions, blue
Read aloud until the lamp gave out
A dragonfly rode with us all day
Found the leak!
