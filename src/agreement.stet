// Permissions that are kept once, for all of the layers that name them.
import server/store
import ./names { Line }
import ./rights { Permission }

pub data Agreement { name: Line, permissions: List<Permission>, revision: Int }

// Every agreement, by code.
pub data Agreements {
  // These are read for each layer that names them, and a Frozen row isn't copied.
  terms: store.Table<Text, Frozen<Agreement>> = store.Table(),
}

pub Agreements is store.Tables
