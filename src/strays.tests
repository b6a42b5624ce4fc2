import ./layout { frame, layout_of, point, square }

test "marks are stray if they stand apart or are a broken rim, but not as a hole, tail or room" {
  (text, strike, has_strays) = each(
    ("{square}\n\nlid", point(50.0, 25.0), true),
    (frame, point(50.0, 50.0), true),
    ("### ###\n#     #\n# ### #\n# # # #\n#######", point(50.0, 75.0), true),
    ("#####\n#   #\n### #\n# #\n### #\n#   #\n#####", point(25.0, 50.0), true),
    ("#######\n#     #\n# ### #\n# # # #\n#######", point(50.0, 75.0), false),
    (frame, point(12.0, 50.0), false),
    ("#########\n#   #\n#####", point(25.0, 50.0), false),
    ("#####\n#   #\n#####\n     #", point(25.0, 30.0), false),
    ("#######\n# # # #\n#######", point(50.0, 50.0), false),
    ("#######\n#######\n### ###\n#######\n#######", point(50.0, 50.0), false),
  )

  expect are_in(drawing.trace_outline(text), layout_of(text, strike)) == has_strays
}
