# Reviews

## 2027-01-07, at a9f8e8c
I called the package from a built program. "Dungeon" is the five tiles of README.md's joined dungeon, in that order, with the network {corridor}. Seeds are those of `random.new`, and the order is the default unless it says otherwise.

I tried joined dungeons with up to 50 pinned ends, with walls, doors and other weights, and with thousands of walled yards. I repainted them at up to a million cells, and mended crops as README.md says to. I cropped solid grids at random, saved the crops as JSON with odd tile names, and loaded and repainted them. I also tried corners at the ends of Int, the largest and smallest weights, and jigsaws. No grid had a wrong cell, and no contradiction was false. I found two bugs, and neither is in cropping.

### Bugs
**1. One small sealed room leaves a joined dungeon nearly all rock.**
- Input: Dungeon at 100 × 100, with rock pinned on the 40 border cells of the box from (45, 45) to (55, 55), and no other pins. Seeds 1 to 20.
- Right answer: corridors over much of the map, since 99% of the open cells are outside the room. With no pins, 5,003 to 5,314 cells have corridor, and with the same room and `order: :sweep`, 4,931 to 5,306 do. README.md says that "a joined dungeon isn't left nearly all rock, even if a wall puts much of the map out of reach", and the ticket that added networks says "don't join my dungeon by leaving it nearly all rock". README.md does advise pinning an entrance and an exit, but it also says that a search starts afresh if it would leave most of the map empty.
- What it did: it returned `:filled`, with just 6 to 49 corridor cells of 10,000, on 18 seeds of 20. Seed 1 has 45.
- A smaller input: at 30 × 30, pin rock from (8, 0) to (8, 8) and from (0, 8) to (8, 8). All 20 seeds have 1 to 42 corridor cells, against 443 to 525 with no pins. The sweep has 50 or fewer on 13 seeds.
- It also happens with an entrance, and nothing sealed. At 60 × 60, pin an end at (1, 1) that opens to the south, and rock at every cell with x = 10 or x = 20, except where y = 30. 13 seeds of 20 have fewer than 100 corridor cells, and seed 1 has 7. The sweep has at least 1,476 on every seed.

**2. A jigsaw of 10,000 tiles takes seven minutes, or 0.04 s, depending on which corner is pinned.**
- Input: a grid of 100 × 100, and for each cell (x, y) an unturned tile named "x,y", whose north is "hx,y", south "hx,y+1", west "vx,y" and east "vx+1,y", with the numbers filled in. Pin the tile "99,99" at (99, 99), and run one step.
- Right answer: the one arrangement, within seconds. That pin decides every cell just as "0,0" at (0, 0) does, which takes 0.037 s. README.md names a jigsaw of this size, and gives only its memory, so this isn't the cost that NOTES.md accepts.
- What it did: it gave the right grid after 409 s. With no pin it took 419 s. All of that is one step, so a limit on steps can't cut it short. With no pin, 50 × 50 takes 3.4 s and 70 × 70 takes 38 s.

### For the owner to decide
README.md or NOTES.md names each of these gaps, and each could hurt a user.
- **A crop that cuts a network is refused,** which is the open question in NOTES.md. It also refuses README.md's own example of a crop, if that's applied to README.md's own dungeon, which has no border of rock. Cropping that from (1, 1) to (28, 28) was refused on 20 seeds of 20. The way round worked on all 20 seeds that I tried, by repainting a rim three cells wide.
- **The sweep can stall on a small, easy map with a network.** Take rock, a straight and a bend, each of weight 1, at 30 × 30, with unturned straights pinned at (1, 1) and (28, 28). The sweep was still paused after 300,000 steps on 10 seeds of 10. The default order filled each within 1,300.
- **A repaint of a valid grid can be a contradiction,** if its area has an unpinned tile of weight 0 that nothing else can replace. I saw that by repainting just a door between a corridor and a hall. README.md now says that a contradiction leaves such tiles out.
