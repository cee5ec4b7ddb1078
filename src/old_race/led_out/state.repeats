„†ÇÆ§TsöûkÀÖåŒ%öÑâs5TO¶·Å£8É?üÒ„+