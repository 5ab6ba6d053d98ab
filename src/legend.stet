// The key to the pictures, which is shown beside the map.
import extra/tui { Frame }
import ./art { Sprite }
import ./ground { Tile }
import ./yard { Yard }

pub const columns = 24

data Entry { sprite: Sprite, name: Text, detail: Text }

// Lists only what's in this yard, so that each thing is explained when it first turns up.
fn entries(yard: Yard) -> List<Entry> {
  tiles = yard.ground.tiles.values()
  var found: List<Entry> = [
    Entry { sprite: art.keeper, name: "You", detail: "stop weeds" },
    Entry { sprite: art.weeds[0], name: "Tumbleweed", detail: "hooks onto others" },
    tile_entry(:doorway, "Doorway", "must end up clear"),
  ]
  if tiles.has(:shut_gate) or tiles.has(:open_gate) {
    found.push(tile_entry(:shut_gate, "Gate", "opens and shuts"))
  }

  if tiles.has(:panel) or yard.panels_in_hand > 0 {
    found.push(tile_entry(:panel, "Panel", "can be carried"))
  }

  if tiles.has(:post) { found.push(tile_entry(:post, "Post", "cuts clumps")) }
  found
}

fn tile_entry(tile: Tile, name: Str, detail: Str) -> Entry {
  Entry { sprite: art.tile_sprite(tile), name, detail }
}

pub fn draw(edit frame: Frame, yard: Yard) {
  art.fill_with_night(edit frame)
  listed = entries(yard)

  // Entries are a row apart, if there's room.
  pitch = if listed.size * (art.cell_rows + 1) - 1 <= frame.rows {
    art.cell_rows + 1
  } else {
    art.cell_rows
  }

  top = max(frame.rows - listed.size * pitch + 1, 0) / 2
  for at, entry in listed {
    row = top + at * pitch
    entry.sprite.draw(edit frame, 1, row, art.sand)
    frame.put(art.cell_columns + 2, row, entry.name, art.plain)
    frame.put(art.cell_columns + 2, row + 1, entry.detail, art.muted)
  }
}
