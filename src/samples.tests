// Cells for the other tests.
import ./cells { Cell }

pub const gearbox_json: Str = embed "../examples/gearbox.json"

pub fn gearbox() -> Cell { cells.read(gearbox_json) }
