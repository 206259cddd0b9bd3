// The class that most scenes begin with.
import server/scenarios { TestClient }
import ./classes
import ./enrollment
import ./people { invited }

pub data Person { client: TestClient, id: Text }

// Rivke teaches Ann, Bo and Cy.
pub data Workshop { id: Text, rivke: Person, ann: Person, bo: Person, cy: Person }

pub fn workshop() -> Workshop {
  rivke = instructor("rivke")
  id = rivke.client.send(Server.classes.start("Spring workshop"))
  code = copy rivke.client.send(Server.classes.overview(id)).join_code
  Workshop {
    id,
    rivke,
    ann: student("ann", code),
    bo: student("bo", code),
    cy: student("cy", code),
  }
}

pub fn instructor(name: Str) -> Person {
  (client, id) = invited(name, :instructor)
  Person { client, id }
}

pub fn student(name: Str, join_code: Str) -> Person {
  (client, id) = invited(name)
  client.send(Server.enrollment.join(join_code))
  Person { client, id }
}
