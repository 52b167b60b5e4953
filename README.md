# Where the Glider Went

An HTTP service that pools pilots' sealed opinions about a lost underwater glider into a search map.
