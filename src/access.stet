// Who is calling, and which rows they may reach. Its parts are one module, so that a caller's proof
// of who they are, and the tables' own lines, stay private to it.

import error
import json { Json }
import keys
import sql { Row }
import server/auth
import server/db { Tx }
import server/http { MaybeStaff, SignedIn, Staff }
import server/owned
import server/row_ids
import server/tables { Hidden }
import server/verbs { NoDatabase }

part access/sign_in, access/callers, access/locks, access/tables
