type pumper
center Valley
station Oak in Valley
station Elm in Valley
station Ash in Valley
road Oak to Elm takes 10
road Elm to Ash takes 10
engine O1 pumper at Oak
engine E1 pumper at Elm
engine A1 pumper at Ash
district Oakton needs 1 pumper at Oak
district Elmton needs 1 pumper at Elm
longest-move 15
fire Ridge needs 1 pumper at 5 past Oak from 10 to 100
