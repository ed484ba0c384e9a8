expect letter_for(0) == "A" and letter_for(25) == "Z" and letter_for(26) == "A2"
