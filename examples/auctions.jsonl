{"id":"news","positions":[{"floor":10},{"floor":10}],"advertisers":["ann","bo"],"bids":[{"id":1,"advertiser":"ann","amount":90},{"id":2,"advertiser":"ann","amount":80},{"id":3,"advertiser":"bo","amount":45,"quality":500},{"id":4,"advertiser":"zed","amount":99}]}
{"id":"sport","positions":[{"floor":10}],"advertisers":["ann","bo"],"deals":[{"id":"gold","priority":1,"floor":40,"advertisers":["bo"]}],"blocked_categories":["betting"],"min_quality":100,"bids":[{"id":1,"advertiser":"ann","amount":70,"category":"shoes"},{"id":2,"advertiser":"bo","amount":90,"deal":"gold"}]}
{"id":"games","positions":[{"floor":10},{"floor":60}],"advertisers":["ann","bo"],"bids":[{"id":1,"advertiser":"bo","amount":50},{"id":2,"advertiser":"ann","amount":25,"quality":2000}]}
