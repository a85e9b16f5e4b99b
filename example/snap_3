This snapshot is damaged.
