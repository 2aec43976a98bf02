// Only the office sees the results. Each of these scenes is played twice, with one difference that
// a tablet mustn't learn of, and that tablet has to get the same replies in both.
import server/scenarios { anonymous }
import server/two_worlds
import /src/main { with_server }
import ./helpers/replies { outcome_in }
import ./helpers/requests { add_tablet, log_in, put_aliases, sale_body, tree, upload_body }
import ./helpers/samples { cruise_north, fir_codes }

with scenarios

test "a tablet can't tell whether another has uploaded, unless it tries the same plot" {
  two_worlds.run(
    with_server,
    worlds => {
      office = log_in()
      (one, ten) = (add_tablet(office, "t1"), add_tablet(office, "t10"))
      _ = one.post("/uploads", upload_body(1, plot: 1))
      _ = worlds.secretly(
        owner: office,
        outsiders: [one, anonymous()],
        () => ten.post("/uploads", upload_body(7, plot: 7)),
      )

      expect one.post("/uploads", upload_body(7, plot: 2)).status() == 201
      expect outcome_in(one.post("/uploads", upload_body(7, plot: 7))) == (409, "sequence_reused")
      expect one.post("/uploads", upload_body(1, plot: 1)).status() == 200
      expect one.post("/uploads", upload_body(2, plot: 7, stand: "south")).status() == 201
    },
    except: ["POST /uploads"],
  )
}

test "a tablet whose plot is taken can't tell by whom, or what they counted" {
  two_worlds.run(with_server, worlds => {
    office = log_in()
    (one, two, ten) =
      (add_tablet(office, "t1"), add_tablet(office, "t2"), add_tablet(office, "t10"))
    two_hemlocks = [tree("WH", "30"), tree("WH", "8")]
    _ = worlds.secretly_either(
      owner: office,
      outsiders: [one, anonymous()],
      () => ten.post("/uploads", upload_body(7, plot: 1)),
      () => two.post("/uploads", upload_body(3, plot: 1, two_hemlocks, factor: "40")),
    )

    // Even an exact guess of the other's upload is only told that the plot is taken.
    expect outcome_in(one.post("/uploads", upload_body(7, plot: 1))) == (409, "plot_taken")
    expect one.post("/uploads", upload_body(3, plot: 2)).status() == 201
  })
}

test "a tablet can't tell that a plot once had a tally that was withdrawn" {
  two_worlds.run(with_server, worlds => {
    office = log_in()
    (one, ten) = (add_tablet(office, "t1"), add_tablet(office, "t10"))
    _ = worlds.secretly(owner: office, outsiders: [one, anonymous()], () => {
      _ = ten.post("/uploads", upload_body(7, plot: 1))
      office.delete("/devices/t10/uploads/7")
    })

    expect one.post("/uploads", upload_body(7, plot: 1)).status() == 201
  })
}

test "a tablet can't tell that its stand is in a sale, whether that's open or closed" {
  two_worlds.run(with_server, worlds => {
    office = log_in()
    tablet = add_tablet(office, "t1")
    cruise_north(tablet)
    _ = worlds.secretly(owner: office, outsiders: [tablet, anonymous()], () => {
      _ = office.put("/sales/open", sale_body([("north", "30"), ("south", "10")]))
      _ = office.put("/sales/closed", sale_body([("north", "30")]))
      office.post("/sales/closed/close", "")
    })

    expect tablet.post("/uploads", upload_body(4, plot: 4)).status() == 201
    expect tablet.post("/uploads", upload_body(3, plot: 3, [])).status() == 200
    expect outcome_in(tablet.post("/uploads", upload_body(5, plot: 1))) == (409, "plot_taken")
    expect office.delete("/devices/t1/uploads/1").status() == 204
    expect tablet.post("/uploads", upload_body(5, plot: 1)).status() == 201
    expect tablet.post("/uploads", upload_body(6, plot: 1, stand: "south")).status() == 201
  })
}

test "a tablet can't tell that there are aliases" {
  two_worlds.run(with_server, worlds => {
    office = log_in()
    tablet = add_tablet(office, "t1")
    as_code = upload_body(1, plot: 1, [tree("PSME")])
    _ = tablet.post("/uploads", as_code)
    _ = worlds.secretly(owner: office, outsiders: [tablet, anonymous()], () => {
      put_aliases(office, fir_codes)
    })

    expect tablet.post("/uploads", as_code).status() == 200
    expect outcome_in(tablet.post("/uploads", upload_body(1, plot: 1))) == (409, "sequence_reused")
    expect tablet.post("/uploads", upload_body(2, plot: 2, [tree("202")])).status() == 201
  })
}
