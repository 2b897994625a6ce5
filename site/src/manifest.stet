// The settings as the part of a Kubernetes Deployment that they decide.
import ./settings { Limit, Settings }

pub fn yaml(chosen: Settings) -> Text {
  basics = """
    spec:
      replicas: {chosen.copies}
      strategy:
        type: RollingUpdate
        rollingUpdate:
          maxSurge: {limit_value(chosen.extra)}
          maxUnavailable: {limit_value(chosen.missing)}
      template:
        metadata:
          labels:
            app: "{chosen.name}"
        spec:
          containers:
            - name: "{chosen.name}"
              resources:
                requests:
                  memory: {chosen.new_memory}Mi
    """
  cpu = if chosen.counts_cpu() { "\n              cpu: {chosen.new_cpu}m" } else { "" }
  rules = spread_rule(chosen).lines().map(indented) + sharing_rule(chosen).lines().map(indented)
  basics + cpu + rules.join("")
}

fn indented(line: Str) -> Text { "\n      {line}" }

fn limit_value(limit: Limit) -> Text {
  if limit.unit == :percent { "{limit.amount}%" } else { "{limit.amount}" }
}

fn spread_rule(chosen: Settings) -> Text {
  (skew, otherwise) = match chosen.spread {
    :anywhere => return ""
    :prefer => (1, "ScheduleAnyway")
    :strict => (chosen.max_lead, "DoNotSchedule")
  }

  """
    topologySpreadConstraints:
      - topologyKey: topology.kubernetes.io/zone
        maxSkew: {skew}
        whenUnsatisfiable: {otherwise}
        labelSelector:
          matchLabels:
            app: "{chosen.name}"
    """
}

fn sharing_rule(chosen: Settings) -> Text {
  if not chosen.is_one_per_machine { return "" }

  """
    affinity:
      podAntiAffinity:
        requiredDuringSchedulingIgnoredDuringExecution:
          - topologyKey: kubernetes.io/hostname
            labelSelector:
              matchLabels:
                app: "{chosen.name}"
    """
}
