import ./helpers { output }

test "each roof works out who it can reach from a shared map" {
  rules_text = """
    fact edge(a, b) lasts 1000
    fact reaches(roof) lasts 1
    rule own: if neighbor(N) then edge(me, N)
    rule flood: if new edge(A, B), neighbor(N) send edge(A, B) to N
    rule near: then reaches(me)
    rule far: if reaches(A), edge(A, B) then reaches(B)
    """
  script_text = """
    link n1 n2 n3 n4 n5 n6
    run 3
    show reaches at n1
    run 497
    show reaches at n1
    traffic
    """
  expect output(rules_text, script_text) == """
    Beliefs after round 3
      node  belief       gone in round  from  route
      n1    reaches(n1)              4  near  n1
            reaches(n2)              4  far   n1 > n2 > n1
            reaches(n3)              4  far   n2 > n1
            reaches(n4)              4  far   n3 > n2 > n1

    Beliefs after round 500
      node  belief       gone in round  from  route
      n1    reaches(n1)            501  near  n1
            reaches(n2)            501  far   n1
            reaches(n3)            501  far   n2 > n1
            reaches(n4)            501  far   n3 > n2 > n1
            reaches(n5)            501  far   n4 > n3 > n2 > n1
            reaches(n6)            501  far   n5 > n4 > n3 > n2 > n1

    Messages up to round 500
      rule   sent  arrived  lost  no link  in the air
      flood   100      100     0        0           0
      (all)   100      100     0        0           0

    """
}

test "facts that conclude each other stay alive" {
  rules_text = """
    fact edge(a, b) lasts 3
    fact note(a) lasts 3
    rule both: if edge(A, B) then edge(B, A)
    """
  script_text = """
    node mill
    give mill edge(barn, school)
    give mill note(barn)
    run 3
    show
    run 97
    show
    """
  expect output(rules_text, script_text) == """
    Beliefs after round 3
      node  belief              gone in round  from      route
      mill  edge(barn, school)              6  both      mill
            edge(school, barn)              6  both      mill
            note(barn)                      4  (script)  mill

    Beliefs after round 100
      node  belief              gone in round  from  route
      mill  edge(barn, school)            103  both  mill
            edge(school, barn)            103  both  mill

    """
}

test "in a loop, a rule that only reads a belief can change which cause is found first" {
  (reader, source) =
    each(("", "use   school > mill"), ("rule light: if route(_) then lamp", "guess  mill"))
  rules_text = """
    fact offer(via) lasts 1  fact fallback(via) lasts 1  fact known(via) lasts 1
    fact route(via) lasts 1  fact lamp lasts 1
    {reader}
    rule announce: if me = school send offer(me) to mill
    rule hear: if offer(V) then known(V)
    rule use: if known(V) then route(V)
    rule guess: if fallback(V) then route(V)
    rule recall: if route(V) then known(V)
    """
  script_text = "link school mill\nkeep mill fallback(school)\nrun 2\nshow route at mill"
  expect output(rules_text, script_text).ends_with("  {source}\n")
}
