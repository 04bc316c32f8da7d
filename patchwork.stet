// A file layer that accepts partial-block writes without first reading the block.

pub module
