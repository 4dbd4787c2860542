// The files that make's goals need, and the project that they make with what's on the disk.
import ./depfile { Recipe }

// Its numbers are positions among the needed files.
pub data Need {
  name: Text,
  recipe: Recipe = :unstated,
  inputs: List<Size> = [],
  order_only: List<Size> = [],
  is_goal: Bool = false,   // Make takes each makefile as a goal too.
  is_target: Bool = true,  // Some rule has it as a target.
  is_phony: Bool = false,
  is_intermediate: Bool = false,
}

pub data Needs { goals: List<Text>, files: List<Need> }
