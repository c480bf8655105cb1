import keys
import tasks
import server/scenarios { anonymous }
import ./scenes { add_farm, operator, with_server }

with scenarios
with Keys, keys.KeyChecks = scenes.test_keys()

test "a farmer adds and removes people, and a worker can't" {
  with_server(() => {
    farm = add_farm("loma")
    people = "{farm.path}/people"
    expect farm.farmer.get(people).text_at("items.1.role") == "worker"
    expect farm.worker.post(people, `{"name":"Eva","role":"farmer"}`).status() == 403
    expect farm.farmer.post("{farm.path}/farmers", `{"name":"Eva"}`).status() == 403
    expect anonymous().get(people).status() == 401
    expect operator().get(people).status() == 404
    expect operator().post("/farms/9/farmers", `{"name":"Eva"}`).status() == 404

    expect farm.farmer.delete("{people}/1").text_at("code") == "own_account"
    expect farm.farmer.delete("{people}/2").status() == 204
    expect farm.worker.get(farm.path).status() == 401
  })
}

test "a person who's added again with the same idempotency key is a second person" {
  with_server(() => {
    farm = add_farm("loma")
    retrying = farm.farmer.with_header("idempotency-key", "k")
    added =
      List.filled_by(2, _ => retrying.post("{farm.path}/people", `{"name":"Eva","role":"worker"}`))
    expect added.all(reply => reply.status() == 201)
    expect added[0].int_at("id") != added[1].int_at("id")
    expect added[0].text_at("token") != added[1].text_at("token")
  })
}

test "two farmers who remove each other at once leave one" {
  with_server(() => {
    farm = add_farm("loma")
    added = farm.farmer.post("{farm.path}/people", `{"name":"Eva","role":"farmer"}`)
    removals = [(farm.farmer, 3), (scenes.with_token("eva", added.text_at("token")), 1)]
    statuses =
      tasks.map_index(2, i => removals[i].0.delete("{farm.path}/people/{removals[i].1}").status())
    expect statuses.count(status => status == 204) == 1
  })
}
