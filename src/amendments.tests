import keys
import tasks
import server/scenarios { TestClient }
import ./database
import ./scenes {
  acme_id, add_product, admin, amend_export, amend_import, claimed, columns, exported, imported,
  join, send_claim, send_import, set_limit, test_keys, with_any_pool, with_bike_maker,
  with_old_database,
}

with scenarios
with Keys, keys.KeyChecks = test_keys()

fn refunds(trader: TestClient) -> List<Text> {
  columns(trader.get("/claims"), ["struck_refund", "refund"])
}

test "an amended import line is struck from its claims, and can be claimed afresh" {
  with_bike_maker(acme => {
    import_id = imported(acme, "I1", "2027-01-01", "STEEL 10 10, STEEL 10 20")
    export_id = exported(acme, "E1", "2027-02-01", "BIKE 10")
    expect send_claim(acme, [export_id]).json_at("refund") == "27.00"

    expect amend_import(acme, import_id, "2027-01-01", "STEEL 10 10, STEEL 4 4").status() == 201
    expect acme.get("/imports/{import_id}").json_at("lines.1.duty") == "4.00"
    expect acme.get("/amendments").json_at("items.0.changed_lines") == "[2]"
    expect not acme.get("/claims/1/lines?limit=1").contains("struck_by")
    expect acme.get("/claims/1/lines").int_at("items.1.struck_by") == 1

    expect claimed(acme, [export_id]) == ["E1 I1 4"]
    expect refunds(acme) == ["18.00 9.00", "0.00 3.60"]
  })
}

test "a new date strikes every line, and an added line strikes none" {
  with_bike_maker(acme => {
    import_id = imported(acme, "I1", "2027-01-01", "STEEL 20 20")
    export_id = exported(acme, "E1", "2027-02-01", "BIKE 10")
    _ = claimed(acme, [export_id])
    expect amend_import(acme, import_id, "2027-01-01", "STEEL 20 20, TIN 1 1").status() == 201
    expect refunds(acme) == ["0.00 18.00"]

    expect amend_import(acme, import_id, "2027-02-01", "STEEL 20 20, TIN 1 1").status() == 201
    expect refunds(acme) == ["18.00 0.00"]
    expect send_claim(acme, [export_id]).text_at("code") == "nothing_to_claim"
  })
}

test "an amended export gives its units back to the import" {
  with_bike_maker(acme => {
    _ = imported(acme, "I1", "2027-01-01", "STEEL 20 20")
    (first, second) =
      (exported(acme, "E1", "2027-02-01", "BIKE 10"), exported(acme, "E2", "2027-02-02", "BIKE 10"))
    expect claimed(acme, [first, second]) == ["E1 I1 20"]
    expect amend_export(acme, first, "2027-02-01", "BIKE 3").status() == 201
    expect claimed(acme, [first, second]) == ["E1 I1 6", "E2 I1 14"]
    expect refunds(acme) == ["18.00 0.00", "0.00 18.00"]
  })
}

test "amending one line of an export leaves the claims on its other lines" {
  with_bike_maker(acme => {
    _ = imported(acme, "I1", "2027-01-01", "STEEL 100 100")
    id = exported(acme, "E1", "2027-02-01", "BIKE 1, BIKE 2, BIKE 4")
    _ = claimed(acme, [id])
    expect amend_export(acme, id, "2027-02-01", "BIKE 1, BIKE 3, BIKE 4").status() == 201
    expect refunds(acme) == ["3.60 9.00"]
    expect claimed(acme, [id]) == ["E1 I1 6"]
  })
}

test "a line that's only renumbered is replaced, and is then served by its new number" {
  with_any_pool(() => {
    set_limit("general", 1095)
    acme = join("acme", :trader)
    _ = add_product(acme, "BIKE", "STEEL 2.5 0.25")
    import_id =
      imported(acme, "I1", "2026-01-10", "30: STEEL 100 30, 4: STEEL 100 40, 10: STEEL 100 10")
    export_id = exported(acme, "E1", "2026-06-01", "9: BIKE 40, 2: BIKE 40")
    expect send_claim(acme, [export_id]).json_at("refund") == "45.00"

    renumbered = "30: STEEL 100 30, 40: STEEL 100 40, 10: STEEL 100 10"
    expect amend_import(acme, import_id, "2026-01-10", renumbered).status() == 201
    expect amend_export(acme, export_id, "2026-06-01", "1: BIKE 40, 2: BIKE 40").status() == 201
    expect columns(acme.get("/amendments"), ["changed_lines"]) == ["[4,40]", "[1,9]"]
    expect columns(acme.get("/reports/affected-claims"), ["struck_refund"]) == ["36.00", "9.00"]

    expect send_claim(acme, [export_id]).json_at("refund") == "36.00"
    expect columns(acme.get("/claims/2/lines"), ["export_line", "import_line", "refund"])
      == ["1 10 9.00", "2 30 27.00"]
  })
}

test "a declaration with no lines left is withdrawn, and its number is free again" {
  with_bike_maker(acme => {
    id = imported(acme, "I1", "2027-01-01", "STEEL 20 20")
    _ = claimed(acme, [exported(acme, "E1", "2027-02-01", "BIKE 10")])
    expect amend_import(acme, id, "2027-01-01", "").status() == 201
    expect refunds(acme) == ["18.00 0.00"]
    expect acme.get("/imports/{id}").json_at("is_withdrawn") == "true"
    expect send_import(join("bolt", :trader), "I1", "2027-01-01", "STEEL 20 20").status() == 201
    expect amend_import(acme, id, "2027-01-01", "STEEL 20 20").text_at("code") == "withdrawn"
  })
}

test "an amendment that's refused leaves the claims alone" {
  with_bike_maker(acme => {
    import_id = imported(acme, "I1", "2027-01-01", "STEEL 20 20")
    export_id = exported(acme, "E1", "2027-02-01", "BIKE 10")
    _ = claimed(acme, [export_id])
    expect amend_import(acme, import_id, "2027-01-01", "STEEL 20.0 20.00").text_at("code")
      == "no_change"
    expect amend_import(acme, import_id, "2027-03-02", "STEEL 20 20").status() == 400
    expect amend_import(acme, export_id, "2027-01-01", "").status() == 404
    expect amend_import(join("bolt", :trader), import_id, "2027-01-01", "").status() == 404
    expect amend_export(acme, export_id, "2027-02-01", "CAR 1").status() == 422
    expect refunds(acme) == ["0.00 18.00"] and acme.get("/amendments").int_at("items.size") == 0
  })
}

test "a line whose import and export are amended at once is struck once" {
  with_bike_maker(acme => {
    import_id = imported(acme, "I1", "2027-01-01", "STEEL 20 20")
    export_id = exported(acme, "E1", "2027-02-01", "BIKE 10")
    _ = claimed(acme, [export_id])
    statuses = tasks.map_index(2, at => {
      if at == 0 {
        return amend_export(acme, export_id, "2027-02-01", "BIKE 9").status()
      }

      amend_import(acme, import_id, "2027-01-01", "STEEL 5 5").status()
    })

    expect statuses == [201, 201]
    expect columns(acme.get("/reports/affected-claims"), ["struck_refund"]) == ["18.00"]
  })
}

test "a claim that races an amendment is struck, or goes by the amended line" {
  with_bike_maker(acme => {
    import_id = imported(acme, "I1", "2027-01-01", "STEEL 20 20")
    export_id = exported(acme, "E1", "2027-02-01", "BIKE 10")
    statuses = tasks.map_index(2, at => {
      if at == 0 { return send_claim(acme, [export_id]).status() }
      amend_import(acme, import_id, "2027-01-01", "STEEL 5 5").status()
    })

    expect statuses == [201, 201]
    expect refunds(acme) == ["18.00 0.00"] or refunds(acme) == ["0.00 4.50"]
  })
}

test "an amendment shows the trader who made it" {
  with_bike_maker(acme => {
    id = imported(acme, "I1", "2027-01-01", "STEEL 20 20")
    _ = claimed(acme, [exported(acme, "E1", "2027-02-01", "BIKE 10")])
    expect amend_import(acme, id, "2027-01-01", "STEEL 20 15").status() == 201
    for path in ["/amendments", "/reports/affected-claims"] {
      expect columns(acme.get(path), ["trader_id", "amended_by"]) == ["{acme_id} {acme_id}"]
    }
  })
}

// A claim, and the amendment that struck it, as they were saved before there was an `amended_by`.
const old_rows: [Sql] = [
  """
    insert into account (name, role) values ('acme', 'trader');
    insert into time_limit values ('general', 100);
    insert into product (trader_id, code) values (2, 'BIKE');
    insert into component values (2, 1, 'STEEL', 2, 0.2);
    insert into declaration (trader_id, kind, number, date)
      values (2, 'import', 'I1', '2027-01-01'), (2, 'export', 'E1', '2027-02-01');
    insert into amendment (trader_id, declaration_id, reason, changed_lines)
      values (2, 1, 'Recounted', array[1]);
    insert into import_line
      (trader_id, declaration_id, line, imported_on, material, quantity, duty, replaced_by)
      values (2, 1, 1, '2027-01-01', 'STEEL', 20, 20, 1), (2, 1, 1, '2027-01-01', 'STEEL', 20, 15, null);
    insert into export_line (trader_id, declaration_id, line, exported_on, product, quantity)
      values (2, 2, 1, '2027-02-01', 'BIKE', 10);
    with added as (insert into claim (trader_id, number, duty, refund) values (2, 1, 20, 18) returning id)
    insert into claim_line (trader_id, claim_id, export_line_id, material, import_line_id, expires_on,
        quantity, duty, refund, struck_by)
      select 2, id, 1, 'STEEL', 1, '2027-04-11', 20, 20, 18, 1 from added
    """,
]

test "an amendment that an older build saved shows its trader too" {
  with_old_database(before: database.add_amended_by, old_rows, () => {
    for path in ["/amendments", "/reports/affected-claims"] {
      expect columns(admin().get(path), ["reason", "amended_by"]) == ["Recounted {acme_id}"]
    }
  })
}
