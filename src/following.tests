import server/scenarios { TestClient }
import ./account { joined, signed_in }
import ./board
import ./main { play }
import ./tables { Chain, add_chain, remove_table }

fn followed_names(reader: TestClient) -> List<Text> {
  tables = reader.send(Server.board.current()).tables
  tables.filter(table => table.is_followed).map(table => table.name)
}

test "each person follows their own choice of tables, while those are listed" with scenarios {
  play(() => {
    (eve, ann) = (signed_in("admin"), joined("ann"))
    Chain { loads, costs, .. } = add_chain(eve)
    for id in [copy loads, copy loads, copy costs] {
      ann.send(Server.following.set_followed(id, true))
    }

    expect followed_names(ann) == ["loads", "Costs"] and followed_names(eve).is_empty()

    ann.send(Server.following.set_followed(loads, false))
    remove_table(eve, costs)
    expect followed_names(ann).is_empty()
    expect ann.send(Server.following.set_followed(costs, true)) fails e and e.kind is :not_found
  })
}
