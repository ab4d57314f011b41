// All that a face is grown from.
import json { Json }
import ./shapes { Shape }
import ./wording { Name, Wording }

pub const most_names = 12

pub data Recipe { wording: Wording, shape: Shape, names: List<Name>, seed: u32 }
  where names.size <= most_names

pub Recipe is Json
