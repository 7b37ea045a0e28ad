// The game in progress.
import ./rules/atlas { atlas }
import ./rules/chart { blank_chart }

pub var level = 1

pub live entry = atlas[@level]
pub live cave = @entry.cave
pub live chart = blank_chart(@cave)
