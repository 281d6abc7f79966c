expect printed("a\n") == `"a\n"`
