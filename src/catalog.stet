// Everything that a stockroom can hold, and the dealing of one stockroom from it.
import random { Rng }
import ./stockroom { Item, Name, Stockroom }

// Each department, and its items. The names overlap on purpose, above all across departments, as
// "teapot" and "flowerpot" do. That's what makes a department worth the letters that open it.
const catalog: List<(Text, Text)> = [
  (
    "camping",
    """
      backpack blanket canteen compass flask hammock hatchet lantern
      map matchbox penknife rope rucksack stove tent whistle
      """,
  ),
  (
    "garden",
    """
      barrow compost flowerpot gloves hose ladder mower pitchfork
      planter rake seeds shears shovel spade stake trowel
      """,
  ),
  (
    "kitchen",
    """
      blender bowl colander corkscrew fork grater kettle ladle
      plate platter saucepan spoon strainer teapot toaster whisk
      """,
  ),
  (
    "laundry",
    """
      airer basket bleach broom brush bucket duster dustpan
      hamper hanger mangle sheets soap sponge starch towel
      """,
  ),
  (
    "lighting",
    """
      adapter battery beacon cable candle dimmer flare headlamp
      lampshade matches socket spotlight switch taper timer torch
      """,
  ),
  (
    "office",
    """
      binder blotter calendar clipboard envelope folder inkpot label
      marker notepad paperclip pencil planner ruler stamp stapler
      """,
  ),
  (
    "sewing",
    """
      bobbin buckle button canvas chalk cotton flannel hook
      needle pattern pins ribbon spool thimble thread zipper
      """,
  ),
  (
    "tools",
    """
      bracket chisel clamp crowbar hacksaw hammer handle mallet
      plane pliers ratchet sandpaper sawhorse screw spanner wrench
      """,
  ),
]

// This is worked out as the program is built, so a name that can't be typed stops the build.
const shelves: List<(Name, List<Name>)> =
  catalog.map(((department, names)) => (Name(department), names.words().map(name => Name(name))))

// Deals a stockroom in alphabetical order, with nothing on order yet.
pub fn deal_stockroom(edit rng: Rng, department_count: Size, shelf_size: Size) -> Stockroom {
  claim never panics
  claim result.has_every_shelf()

  var room = Stockroom { departments: [], items: [] }
  for (department, names) in rng.sample(shelves, department_count).sorted() {
    room.departments.push(department)
    for name in rng.sample(names, shelf_size).sorted() {
      room.items.push(Item { name, department })
    }
  }

  room
}
