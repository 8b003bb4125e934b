# fallbacks
A Stet package that rewrites a rich record into what a particular receiver supports, choosing the least damaging chain of declared substitutes for each part.
