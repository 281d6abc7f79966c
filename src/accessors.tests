expect overlap("home", "home") and overlap("home", "home.zip") and overlap("home.zip", "home")
expect not overlap("home", "homepage") and not overlap("home.city", "home.zip")
expect accounts_for("home", "home") and accounts_for("home", "home.zip")
expect not accounts_for("home", "homepage") and not accounts_for("home.city", "home.zip")
