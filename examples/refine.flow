# Records are refined until they pass a check, and then added to a total.
worker north
worker south
worker west

operator read on north
operator refine on south takes 2
operator check on west
operator total on north

connect read to refine
connect refine to check
loop check to refine
exit check to total

batch 1 into read records 2 loops 2
batch 2 into read at 3

network loss 20 repeat 20 jitter 2
