rule setback: plot -> trim front 2 as yard, rest as house
rule up: house -> stack floors of 3 as storey
rule use: storey -> built
rule air: yard -> open
