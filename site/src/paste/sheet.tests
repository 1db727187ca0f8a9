test "cells may be set apart by tabs, semicolons, commas or runs of spaces" {
  text = each(
    "Morgon\t6\t58,20\r\n\r\n\t\t\nFleurie\t12\t120\n",
    "Morgon; 6 ;58,20\nFleurie;12;120",
    "Morgon,6,\"58,20\"\rFleurie,12,120",
    "Morgon     6  58,20\n  Fleurie   12   120",
  )
  expect read_sheet(text).rows == [["Morgon", "6", "58,20"], ["Fleurie", "12", "120"]]
}

expect read_sheet("\"Les Clos\" 2022;6;280\nChablis;6").rows
  == [["\"Les Clos\" 2022", "6", "280"], ["Chablis", "6"]]

expect read_sheet("Vin\t\"Prix\nHT\"\nMorgon\t58").headings == ["Vin", "Prix HT"]
expect read_sheet(" \n").rows.is_empty()

test "a list's separator isn't outvoted by the commas of an address" {
  address = "Domaine Roux,\n3, rue du Py,\nVillié-Morgon, France"
  expect read_sheet("{address}\nVin;Prix HT\nMorgon;9,70").rows == [["Morgon", "9,70"]]
}

test "a quoted cell may still have a separator or a line break in it" {
  expect read_sheet("\"Morgon;\nPy\";6\n\"Fleurie; \";6").rows
    == [["Morgon; Py", "6"], ["Fleurie;", "6"]]
}

test "headings are found under a title" {
  sheet = read_sheet("Tarif des vins 2027\nCuvée;Colisage;Prix HT\nMorgon;6;58,20")
  expect sheet.titles == [["Tarif des vins 2027"]] and sheet.rows == [["Morgon", "6", "58,20"]]
}

test "no text makes the reader panic" (text: Text) { _ = read_sheet(text) }
