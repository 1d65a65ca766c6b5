// The life of a transfer.
import json { Json }
import sql { Row }
import ./rice { Grams }

pub type State = proposed | withdrawn
pub State is Json
pub State is Row

pub data Transfer is Row { id: Int, giver_id: Int, receiver_id: Int, grams: Grams, state: State }
