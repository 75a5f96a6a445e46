# A made-up draft, to show what rules can say. The first rule that fits a box is used.

# Setbacks grow with the road.
rule wide_road: plot when road.front >= 12 ->
  trim front 4.5 as yard, rear max(3, 10% * depth) as yard,
    left 3 as yard, right 2 as yard, rest as envelope
rule narrow_road: plot when road.front >= 6 ->
  trim front 3 as yard, rear 1.5 as yard, left 1 as yard, rest as envelope

# A wide building has two wings, with a court between them.
rule wings: envelope when width >= 18 -> split width into rest as wing, 5 as court, rest as wing
rule single: envelope -> relabel as wing

# Above three floors, a wing steps back from the road. It may then rise to 1.5 times the width of
# the road and the setback together.
rule base: wing -> stack 3 floors of 3 as storey, rest as upper
rule step_back: upper when built < allowance -> trim front 7.5 as terrace, rest as tower
rule full: upper -> open
rule tower: tower ->
  stack (1.5 * (road.front + setback.front) - elevation) / 3 floors of 3 as storey

# On a main road, the ground floor has shops at the front.
rule shops: storey when level = 0 and road.front >= 12 ->
  split depth into 6 as shop, rest as homes
rule flats: storey, homes when touches court -> repeat depth every 7 as flat
rule dwelling: storey, homes -> built

rule rooms: shop, flat -> built
rule open_air: yard, court, terrace -> open
