// Lets other modules' tests see how much memory the nodes take.

pub fn blocks_of(nodes: Nodes) -> read Blocks { nodes.blocks }
