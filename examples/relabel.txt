# The catalog.
stock: begin
stock: put dress Red dress
stock: put hat Felt hta
stock: commit

# The seasonal relabeling donates each record when it's done with it.
relabel: begin
relabel: append dress (Autumn)
relabel: donate dress

# Ann fixes the dress at once, in the wake. Bo waits, but only until the hat is donated.
ann: begin
ann: put dress Crimson dress (Autumn)
ann: commit
relabel: append hat (Autumn)
bo: begin
bo: put hat Felt hat (Autumn)
bo: commit
relabel: donate hat

# Change this to `abort`, and both fixes are undone.
relabel: commit
