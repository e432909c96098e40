// How a map's plots are divided and its rows indented.

pub type Divider = nothing | space | tab
