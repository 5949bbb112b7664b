import ./typing { in_english }

expect in_english("the '90s were fun ") == "The ’90s were fun "
expect in_english("the '90s ⌫") == "The '90s "
expect in_english("he said '90 days' twice ") == "He said ‘90 days’ twice "
