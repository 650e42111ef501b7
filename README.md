# mountains

A Stet package that stores tall, diggable terrain as runs of material in each column.
