import ./typing { in_english }

expect in_english("open 9a.m. to 5p.m. daily ") == "Open 9a.m. to 5p.m. daily "

expect in_english("add 10oz. of milk on the 21st. then stir ", ["oz."])
  == "Add 10oz. of milk on the 21st. Then stir "
