
1735696269 551 13 1 15
