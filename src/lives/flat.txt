title: The Flat on NAME
names: Albion Street | Quince Lane | Canal Road | Orchard Row | Tanner's Hill
opening: Got the keys to NAME! | Ate noodles on the bare floor | The sofa stuck on the landing | Found the kettle at last
ending: Began on the boxes | Found the lost earring behind the stove | Painted over the pencil marks | Every room has an echo | Put the keys through the letterbox
week 2: The boiler gave up | Ice inside the windows | Slept in two coats | Soup from Mr Abara downstairs | Hot water again!
week 5: Stripped the old wallpaper | Someone's sums underneath, dated 1952 | Painted the kitchen yellow | It was the wrong yellow | Grew fond of the mistake
week 8: Too hot to sleep | Dragged a mattress to the roof | Counted eleven meteors! | Peaches for every meal | The storm broke, and the whole street cheered
week 12: Carried a tree up four flights | Everyone came, even Rosalind | Nine at a table for four | Set fire to the pudding! | Charades until three | Leftovers in the quiet
A pigeon walked in and looked round like a surveyor
Locked out in a dressing gown
Danced in the kitchen to the shipping forecast
Put up a shelf. It slopes
The lemon tree flowered!
Someone upstairs is learning the cello
Burnt the toast, met the fire brigade
Talked on the stairs with Imogen until it got light
The rent went up
Rescued an armchair from the pavement
Power cut. Cards by candlelight
A cat visited, and stayed for lunch
Took the phone call sitting on the edge of the bath
Got the job!
Broke the good teapot
Dad came and bled the radiators, and did not say what he had come to say
First decent loaf!
A leak, and a saucepan under it
Read all day in the window seat
A postcard for the previous tenant
Quarrelled about a colander
Moved the bed to face the morning
Saw the mouse. Named him Gerald
Pancakes at midnight
Flu, and a week of radio
The corner shop closed
A brass band went by for no reason
Lost a sock to the courtyard
Hung the big mirror
Nothing happened. The light was good
Lent the ladder, for ever
Made far too much marmalade
Tomasz slept on the sofa
A rainbow over the gasworks
Mended the doorbell!
Came home from a long journey and it smelled like ours
Dropped a whole lasagne
Sparrows in the gutter
The landlord admired the damp
Sewed the green curtains
