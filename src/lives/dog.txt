title: Walks with NAME
names: Moss | Biscuit | Juno | Barnaby | Pepper | Tolly
opening: Brought NAME home in a laundry basket | Nobody got any sleep | First walk, as far as the postbox | One slipper down
ending: Only as far as the postbox today | Sausages, as many as were wanted | We all slept on the kitchen floor | Sat together in the long grass | Hung the lead on its hook
week 1: Woke to deep snow! | Tried to eat a whole snowman | Slid across the frozen pond | Steaming gently by the stove | Found the lost mitten
week 4: Ate something under the hedge | A long night at the vet | The house much too quiet | Home again, in a plastic cone! | Stuck in the doorway twice
week 7: Took the slow train to Alnmouth | Barked at the tide until it left | Stole a stranger's sandwich | Dug an enormous hole | Swam, by accident! | Sand in the bed, sand in the butter
week 10: The gate was left open | Posters on every lamppost | Called across the fields until dark | Turned up at the bakery, unrepentant!
Found the blue ball under the brambles, two summers after we gave up on it
Met a heron. Neither would give way
Rolled in something unspeakable
Carried a whole branch home, and could not get it through the gate
Third prize for waggiest tail!
Frightened by a plastic bag
Waited outside the library, with great dignity
Out before dawn, and had the whole common to ourselves
Made friends with Mrs Okafor
Caught in a hailstorm
Nearly caught the squirrel!
Slept through the thunder with one paw on my foot
Refused the footbridge
Took the long way round for no reason
A new collar, red
Came back when called!
I had bad news, and was leaned on until it passed
Fell in the canal
An understanding reached with the postman
Shared a bag of chips on the bench
Outwitted by a hedgehog
Chased by a goose
Bath day. Not speaking to me
Got to the top of Windy Gyle!
Followed a fox all round the churchyard
Muddy pawprints on the good quilt
Lost in the fog, and led home
Sang along with an ambulance
Buried a crumpet in the geraniums
Nothing happened. It was a lovely evening
Sat in a puddle and would not be moved
Learned to open the fridge
Invited ourselves to a picnic
Watched the trains from the embankment
Jumped the old stile!
Burrs in both ears
A stand-off with the vicar's cat
Walked home by moonlight
Wore a raincoat under protest
Saw a kingfisher, or I did
