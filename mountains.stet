// Tall, diggable terrain, stored as runs of material in each column.

pub module
