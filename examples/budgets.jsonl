{"advertiser":"ann","budget":40}
{"advertiser":"bo","budget":100}
