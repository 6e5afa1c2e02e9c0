{"type":"ready","reviewer":"ann"}
{"type":"ready","reviewer":"bob"}
{"type":"vote","reviewer":"ann","offer":1,"category":"home"}
{"type":"vote","reviewer":"bob","offer":2,"category":"toys"}
{"type":"vote","reviewer":"bob","offer":3,"category":"home"}
