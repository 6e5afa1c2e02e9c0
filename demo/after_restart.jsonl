{"type":"ready","reviewer":"bob"}
{"type":"vote","reviewer":"bob","offer":3,"category":"toys"}
{"type":"vote","reviewer":"bob","offer":4,"category":"home"}
