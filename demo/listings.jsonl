{"id":"L1","seller":"sam","text":"Oak bookcase"}
