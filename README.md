# collapse

This Stet package is for level designers and pattern makers who have a box of tiles, and want large arrangements that fit together. It fills a two- or three-dimensional grid with your weighted tiles, so that touching sides agree. It can turn tiles, keep the cells that you pin, keep corridors in one piece, and repaint or crop to an area of your choice.

## Filling a grid
Run `stet add PATH/TO/THIS/FOLDER tiles/collapse` in your project. Then label your tiles' sides, make a `Tileset` of them, and run a `Search` with your own random numbers. This program fills a grid of 8 × 6 with grass and roads, around a house that's pinned in place.

```stet
import random
import tiles/collapse { Cell, Pin, Placement, Rotation, Search, Shape, Tile, Tileset }

fn main() {
  // Two sides match if they have the same label. A side that you leave out has the label "".
  rotations = Rotation.quarter_turns()
  tileset = Tileset([
    Tile { name: "grass", weight: 4.0 },
    Tile { name: "road", north: "road", south: "road", rotations },
    Tile { name: "bend", north: "road", east: "road", rotations },
    Tile { name: "house", south: "road", weight: 0.2, rotations },
  ])

  shape = Shape(8, 6)  // Shape(8, 6, 3) would have three layers.
  home = Pin { cell: Cell { x: 2, y: 1 }, placement: Placement { tile: "house" } }
  var rng = random.new(7)
  match Search(tileset, shape, [home]).run(10_000, () => rng.next()) {
    :filled(grid) => for placement in grid.placements() {
      Console.print("{placement.tile}, with its north side to the {placement.rotation.north.name}")
    }
    :contradiction => Console.print("No arrangement exists.")
    :paused(_search) => Console.print("Out of steps. Run the paused search to go on.")
  }
}
```

The search repeatedly settles the cell with the fewest choices, removes the choices that its neighbors have lost, and backs up at dead ends. It takes about one step for each cell if it meets none. A run ends in one of three ways: the grid is filled, no arrangement exists, or the steps ran out. In the last case you get a paused search, which you can run again.

demo/main.stet draws a map of coasts and roads, and repaints half of it. Build it with `stet build demo/main.stet -o tmp/demo`, and run `tmp/demo`, or `tmp/demo 2` for another map.

## Tiles
**Directions.** A cell's x grows to the east, its y to the south and its z upward. Any side may face the grid's edge, so pin the border if that matters.

**Rotations.** A tile isn't turned unless you list its rotations: `Rotation.half_turns()`, `Rotation.quarter_turns()`, all 24 of `Rotation.all()`, or your own. A rotation says where the tile's north and up sides end up, so `Rotation { north: :east }` is a quarter turn clockwise.

**Weights.** A tile's weight is its chance against the others that still fit a cell, and its rotations share it. A tile with weight 0 is only placed where you pin it.

**Lopsided sides.** If a side has land at one end and sea at the other, a label isn't enough once tiles can turn. Give that side an arrow in the tile's `arrows`, as the demo does. Two sides then match only if their arrows point the same way.

## Repainting
`Search.repaint(grid, area)` starts a search that refills a list of cells, such as `grid.shape().cells_between(a, b)`. You run it like any other, and it gives you a new grid. The old pins still hold, and you can add more. The cells outside the area stay as they are, but don't become pins.

A repaint replaces any unpinned tile of weight 0 in its area, and gives a contradiction if nothing else fits there. Pin such a tile to keep it.

## Networks
A network is a set of side labels, such as "corridor" and "stairs". A cell is on it if its tile has one of them on any side, even one that faces the grid's edge. Two touching cells are linked if the sides that touch have one. In a finished grid, every cell on a network can reach every other through links. You can ask for any number of networks, and each is judged alone.

This program fills a joined dungeon inside a border of rock, and then crops the border off.

```stet
import random
import tiles/collapse { Cell, Pin, Placement, Rotation, Search, Shape, Tile, Tileset }

fn pin(cell: Cell, tile: Str, rotation: Rotation = Rotation {}) -> Pin {
  Pin { cell, placement: Placement { tile, rotation } }
}

fn main() {
  (way, rotations) = ("corridor", Rotation.quarter_turns())
  tileset = Tileset([
    Tile { name: "rock", weight: 6.0, rotations },
    Tile { name: "straight", north: way, south: way, weight: 3.0, rotations },
    Tile { name: "bend", north: way, east: way, weight: 2.0, rotations },
    Tile { name: "fork", north: way, east: way, south: way, weight: 0.5, rotations },
    Tile { name: "end", north: way, weight: 0.3, rotations },
  ])

  shape = Shape(30, 30)
  (entrance, exit) = (Cell { x: 1, y: 1 }, Cell { x: 28, y: 28 })
  border = shape.cells().filter(cell => cell.x is (0 | 29) or cell.y is (0 | 29))
  pins = border.map(cell => pin(cell, "rock"))
    + [pin(entrance, "end", Rotation { north: :south }), pin(exit, "end")]

  search = Search(tileset, shape, pins, networks: [Set.of(["corridor"])])
  var rng = random.new(7)
  :filled(grid) = search.run(100_000, () => rng.next()) else panic("the dungeon wasn't filled")

  // No corridor runs through the border, so this crop can't cut one.
  inside = grid.crop(entrance, exit)
  Console.print("The crop is {inside.shape().width} cells wide, and has {inside.pins().size} pins.")
}
```

- **Pin an entrance and an exit to be sure that a network spans the map.** Otherwise it's joined however small it is, even with one cell or none.
- **A network spreads over all that it can reach,** within [a limit](#networks-that-come-out-small). Weights still guide the picks, and decide how dense a network is, but even a river of very rare tiles may wind over the whole map.
- **All of a tile's sides on one network count as meeting inside it,** so a road can't pass over itself. A bridge can carry a road over a river, if those are two networks.
- **A repaint never cuts a network,** since it's judged over the whole grid. To mend an old map, load it with no networks, and add them as you repaint the gaps. `Grid.of` refuses a network that isn't joined, and names the first cell that's cut off.

## Cropping
`grid.crop(a, b)` returns a new grid of the cells in a box, as in the dungeon above. It takes no steps and no random numbers. The corners may come in any order, and both are in the box, which may span layers and hang over the edge. The crop's cell with the least x, y and z becomes (0, 0, 0), and each pin in the box moves with its cell. You can repaint, save and crop it like any other grid.

**A box that cuts a network in two is refused,** as one around just the arms of a U is, since a finished grid's networks are always joined. That's common when you crop into a winding dungeon, or trim one that has no border of rock. The refusal is `:not_joined`, and names the first cell that's cut off, by its place in the grid that you were cropping. To crop there anyway, load the grid with no networks and crop that. You can then add them back as you repaint the gaps.

## Saving and loading
A later version may give another grid for the same random numbers, so to keep a grid, save it. Save its pins and networks with its placements, or a later repaint can change the cells that you pinned, or cut a corridor. `Grid.of` checks and loads a grid that you saved, or one that you drew by hand, as this program does.

```stet
import json { Json }
import tiles/collapse { Cell, Grid, Network, Pin, Placement, Rotation, Shape, Tile, Tileset }

data Saved {
  width: Int,
  height: Int,
  layers: Int,
  placements: List<Placement>,
  pins: List<Pin>,
  networks: List<Network>,
}

Saved is Json

fn save(grid: Grid) -> Text {
  Shape { width, height, layers, .. } = grid.shape()
  (placements, pins, networks) = (grid.placements(), grid.pins(), grid.networks())
  json.encode(Saved { width, height, layers, placements, pins, networks })
}

fn load(tileset: Tileset, text: Str) -> Grid {
  saved = json.decode<Saved>(text)
  shape = Shape(saved.width, saved.height, saved.layers)
  Grid.of(tileset, shape, saved.placements, saved.pins, saved.networks)
}

fn main() {
  tileset = Tileset([Tile { name: "end", north: "corridor", rotations: Rotation.quarter_turns() }])
  left = Placement { tile: "end", rotation: Rotation { north: :east } }
  right = Placement { tile: "end", rotation: Rotation { north: :west } }
  door = Pin { cell: Cell { x: 1, y: 0 }, placement: right }
  drawn = Grid.of(tileset, Shape(2, 1), [left, right], [door], [Set.of(["corridor"])])

  loaded = load(tileset, save(drawn))
  for pin in loaded.pins() { Console.print("{pin.placement.tile} is pinned at x = {pin.cell.x}") }
  for network in loaded.networks() { Console.print("joined: {network.keys().join(", ")}") }
}
```

## The calls
| Call | What it does |
|-|-|
| `Tileset(tiles)` | Checks your tiles, and prepares them for any number of searches. |
| `Search(tileset, shape, pins, order, networks)` | Starts to fill a grid. The last three are optional. The order is `:most_constrained` unless you ask for `:sweep`. |
| `Search.repaint(grid, area, pins, order, networks)` | Starts to refill a list of cells, such as `shape.cells_between(a, b)`. Old pins and networks still hold. The last three are optional. |
| `search.run(steps, next_random)` | Returns `:filled(grid)`, `:contradiction` or `:paused(search)`. `next_random` returns 64 random bits. |
| `search.get(cell)` | Returns what a paused search has in a cell so far. |
| `grid.get(cell)`, `grid.placements()` | Return one cell's tile and rotation, or all of them in the order of `shape.cells()`. |
| `grid.pins()` | Lists each pinned cell once, in that order too, whether it was pinned in the fill, at loading or in a repaint. |
| `grid.networks()` | Lists each network once, in the order that they were first given. |
| `grid.crop(a, b)` | Returns a new grid of the cells in the box with these opposite corners, with their pins and the grid's tiles and networks. A box is refused if it has none of the grid's cells, or cuts a network. |
| `Grid.of(tileset, shape, placements, pins, networks)` | Checks and loads a grid that you saved or drew. The pins and networks are optional, and it has just those that you pass. |

## Stalls, speed and other limits
### Searches that keep pausing
**If a large grid keeps pausing, try `order: :sweep`.** The search normally settles the cell with the fewest choices, which with some tiles keeps leaving pockets that nothing fits. A sweep goes row by row. But the sweep can be the one that stalls. With lines that can't end or cross, inside a pinned border of grass at 200 × 200, it was paused after two million steps on three seeds of three, and the default filled all three.

**A search with networks starts afresh if it's stuck,** up to 16 times. It's stuck if it gets no further for as many steps as the grid has cells. Every other attempt keeps the networks from leading off the grid, which is much easier to fill. With two networks or many floors, allow about 30 steps for each cell, or pin a border of rock, which often saves those attempts.

**Some maps with networks still stall.** The sweep does with a second network whose tiles are rare. The default order sometimes does if you pin both ends of such a network, or if a network has to be one closed loop.

**A walled-off spot that nothing fits gives a contradiction, however large the map.** A spot is walled off when pins, cells outside a repainted area and the grid's edge part it from all the other open cells. Once a search has wasted half of its steps, such regions take turns, so the steps spent on the spot don't multiply with the ways to fill the rest. Allow a few steps for each open cell of the map, and for each region a few times the spot's size and the steps that it takes alone. Such a spot is ruled out with networks as it is without them.

**If fixed cells bar every route between two fixed cells on a network, the contradiction comes at once.** A cell is fixed if it's pinned or outside a repainted area.

**No limit is promised for other hard cases,** such as a spot that isn't walled off, or that's slow to rule out even alone. There a search may go on pausing though there's no arrangement, so set a limit on its steps in all. To check a spot that you suspect, search a grid of just that spot.

### Networks that come out small
**A guess that cuts a network off from much of the map is taken back,** so the network spreads over all that it can reach. At first "much" is more than the square root of the number of open cells, such as 100 in a grid of 100 × 100. If that guess was the network's first cell, the search begins again by putting one in the largest area that the network could reach.

**That rule has a limit, and past it you still get `:filled`, with a small network.** Each retry lets slightly larger cuts through, so a network gets about 1,000 retries at 100 × 100 and 1,700 in a million cells, and 16 for its first cell. It gets far fewer after each fresh start. That isn't enough for a map that's only one or two cells wide, which can come out nearly empty. Nor is it for a huge map whose corridors keep ending: with one rare tile added to the dungeon above, they had 35% of the cells at 500 × 500, and 17% at 1000 × 1000. If the size of a network matters, count its cells.

### Speed
bench/main.stet took these times on one core, with a limit of three million steps, in under 200 MB.

| Tiles | Grid | Most constrained first | Sweep |
|-|-|-|-|
| Roads with forks | 1000 × 1000 | 0.9 s | |
| Pipes, in all 24 rotations | 64 × 64 × 64 | 0.4 s | |
| Lines that can't end or cross | 200 × 200 | 0.2 s | 0.05 s |
| The same | 1000 × 1000 | paused | 1 s |

A network costs more for each cell as the grid grows, since the search has to look further to see that a corridor still has a way round. These are the dungeon's tiles, which take about one step for each cell either way.

| Grid | Networks | Most constrained first | Sweep |
|-|-|-|-|
| 100 × 100 | One | 0.04 s | 0.03 s |
| 300 × 300 | One | 0.5 s | 0.6 s |
| 1000 × 1000 | One | 23 s | 20 s |
| 1000 × 1000 | None | 1 s | 0.9 s |

A retry may look at the whole grid. With one rare tile added to the dungeon, the default order took 0.06 s at 100 × 100, 3 s at 300 × 300 and a minute at 1000 × 1000. With a river whose ends are pinned, and no border, it took 0.2 s at 100 × 100 and 10 s at 500 × 500.

**A second network of rare tiles is slow.** A dungeon with a rare joined river took up to 27 s at 200 × 200.

**Terrain with many heights is far slower, and no limit on steps bounds a step's time.** Each guess narrows the heights of cells all over the map. With a tile for each way to give four corners heights that differ by at most 1, 64 heights took 47 s at 300 × 300, and 256 took 35 s at 100 × 100.

A repaint only spends steps on its area, but it still prepares and checks the whole grid. That takes about 0.3 s for a million cells.

A crop only visits the cells in its box. Keeping all of a million takes about 0.015 s, or 0.06 s with a network, where loading them takes about 0.05 s or 0.1 s.

Each search also builds a table that grows with the number of turned tiles times the number of labels. With a different label for each join, as in a jigsaw, a search took 170 to 210 MB for 10,000 tiles and 2.4 to 3 GB for 40,000. A jigsaw of 10,000 takes about 0.1 s, wherever it's pinned, or up to 2 s if its rim is plain.

## What's proved
These hold in either order, for any random numbers, after any number of pauses and repaints. They start from your tiles as you wrote them. src/rules.stet defines a right answer, src/network.stet a joined network, and src/proved.stet has the laws.

- **A finished grid has only your tiles, in rotations that you allowed, and its touching sides match.** Labels and arrows turn with their tile, which is never mirrored.
- **In a finished grid, whether filled, repainted, loaded or cropped, every cell on one of its networks can reach every other.** A repaint joins both the old networks and the new.
- **Pinned cells hold their pins, and cells outside a repainted area are unchanged.** Every other cell has a tile of positive weight. A paused search never shows anything else in those cells either.
- **A contradiction means that no grid meets the three rules above.** So running out of steps is never passed off as one. There may still be a grid that has a tile of weight 0 where you didn't pin it, such as the grid that you're repainting.
- **Valid input is accepted, and nothing else is.** That covers tiles, shapes, pins, networks and areas, by the rules in NOTES.md.
- **A grid can always be saved and loaded.** Give `Grid.of` the same tiles and shape, with the grid's `placements()`, `pins()` and `networks()`, and the new grid gives the same three lists. It also loads with only some of its pins, or with no networks. `placements()` agrees with `get`, in the order of `cells()`.
- **`Grid.of` accepts a grid just if its sides match, it holds your pins and its networks are joined.** Its tiles and rotations have to be ones that you allowed, and may have weight 0. Each cell then holds what you gave for it.
- **`pins()` has just the pins that you gave,** in the fill or the loading and in each repaint since. Each is listed once, in reading order.
- **`networks()` has just the networks that you gave,** in the same way. Each is listed once, in the order that they were first given.
- **A crop has just the grid's cells that are in its box.** Each holds what it held, and is pinned just if it was. The crop has the grid's tiles, and its networks in the same order. It's refused just if the box has none of the grid's cells, or a network isn't joined within it. The compiler sees to it that `crop` can't change the grid.
- **`cells()` has each cell once, and `cells_between` has just the shape's cells in its box.**
- **Starting, running or reading a search never panics, and nor does loading, cropping or reading a grid.** Each grid that a search fills is still checked before it's returned, but the search is proved to pass that check.
- **A call of `run` always returns,** if your `next_random` does.

The proofs have these limits:
- They don't say how long a step takes, or that a search ever stops pausing.
- They don't cover running out of memory, a panic in your `next_random`, or the code that counts dead ends and retries, which would overflow after 2^56 of them.
- `Tileset(tiles)` would panic on more than about four billion turned tiles.
- Making a `Rotation` panics if its north and up aren't at right angles, as in `Rotation { north: :up }`, whose up is still `:up`.
- They don't say how much of a map a network covers. A map of nothing but rock counts as joined.
- They don't cover writing a saved grid as JSON, or reading it back, which is only tested.
- They take the six directions from the table in src/space.stet, which is only tested.

## What's only tested
- On small grids, the search ends, by filling a grid that can be filled and reaching a contradiction otherwise. That's compared with brute force in both orders: on 6,000 small cases, on 1,540 with 65 to about 150 turned tiles, and on repaints with new pins. With networks, it's compared on 2,000 more, and on repaints that keep or add them.
- Without networks, each guess settles the cell that the order asks for, and uses one random number. That's compared with a plain model, up to the first dead end.
- A walled-off spot only adds to a map's steps. That's tried on 400 drawn spots, in both orders, in flat and solid maps and in repaints. It's also tried beside regions on which the search stalls, and in a map of a million cells. Drawn spots are tried with a network too.
- A map with a river or with floors, that's easy to fill inside a border of rock, is filled without it in 20 steps for each cell. That's tried on 30 drawn maps in both orders.
- Joined dungeons are filled within a limit on steps, with a river or with stairs too, and are ruled out quickly if a wall parts them. That's tried on 20 seeds each, and once in a million cells.
- More pictures of a tile, with the same labels, don't multiply the arrangements that a search tries.
- Tiles are picked by weight, with networks too.
- Corridors cover at least a quarter of a joined dungeon, even with rare tiles, a second network or walls with gaps, and of its largest room if walls part it. That's tried on 200 drawn maps in both orders, and on fixed ones of up to 100 × 100.
- A jigsaw of 10,000 turned tiles is filled within ten seconds. That's tried with several pins, shapes and orders of the tiles.
- The same tiles and random numbers give the same grid, however often you pause.
- Cropping takes no longer than loading the whole grid. That's timed on a million cells, flat and solid, with no networks.
- A refusal names the right reason, and the tile, cell, label or network at fault.
