// The game in progress.
import ./rules/atlas { atlas }

pub var level = 1

pub live entry = atlas[@level]
pub live cave = @entry.cave
