# hotdeck
A Stet package that fills a record's missing fields with values from a similar complete record.
