# A wildfire empties the Foothills, and a house fire follows while their crews are away.
#
# Harbor - Market - Mill - Ford - Canyon - Summit

type pumper
type brush

center Coast
center Valley
center Foothills

station Harbor in Coast
station Market in Coast
station Mill in Valley
station Ford in Valley
station Canyon in Foothills
station Summit in Foothills

road Harbor to Market takes 12
road Market to Mill takes 11
road Mill to Ford takes 10
road Ford to Canyon takes 12
road Canyon to Summit takes 6

engine H1 pumper at Harbor
engine H2 pumper at Harbor
engine K1 pumper at Market
engine K2 pumper at Market
engine M1 pumper at Mill
engine F1 pumper at Ford
engine C1 brush at Canyon
engine S1 brush at Summit

district Docks needs 1 pumper at Harbor
district Downtown needs 1 pumper at Market
district Milltown needs 1 pumper at Mill
district Riverside needs 1 pumper at Ford
district Pinecrest needs 1 pumper,brush at Canyon,Summit
district Backcountry wants 1 brush at Summit

longest-move 15
longest-chain 3

fire Ridge needs 2 brush at 20 past Summit from 10 to 300
fire House needs 1 pumper at 4 past Canyon from 120 to 150

outage Valley Foothills from 8 to 14
