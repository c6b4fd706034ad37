# Collection Rights and Release

An HTTP service that decides which parts of a museum's digitized records may be published.
