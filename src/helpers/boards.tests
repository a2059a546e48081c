// The boards that scenes start from.
import server/scenarios { TestClient }
import ../account { signed_in }
import ../example
import ./requests { add_table }

// Loads the example, and returns the admin who did. Its Tuesday is February 23.
pub fn with_example() -> TestClient {
  admin = signed_in("admin")
  admin.send(Server.example.load())
  admin
}

// The ids of a source, a three-day window on it, and a report of that window's monthly totals.
pub data Chain { weights: Text, loads: Text, costs: Text }

pub fn add_chain(engineer: TestClient) -> Chain {
  weights = add_table(engineer, "weights")
  loads = add_table(engineer, "loads", [(weights, :rolling(3))])
  costs = add_table(engineer, "Costs", [(loads, :monthly)], :report)
  Chain { weights, loads, costs }
}
